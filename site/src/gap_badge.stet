import icons { Icon }
import ../../src/gaps { Gap }

pub view GapBadges(gaps: [Gap]) {
  <span class="badges">
    for gap in gaps {
      <span class="badge gap" class.urgent={gap.is_urgent}>
        if gap.is_urgent {
          <Icon name={icons.zap}/>
          <span class="sr-only">"Needed next: "</span>
        }
        {gap.title}
      </span>
    }
  </span>
}
