import locale
import ../../src/side_room { Candidate }

pub view CandidateLabel(person: Candidate) {
  <span class="tick-label">
    <strong>"{person.name} "</strong>
    <small>{person.place}</small>
    if not person.groundwork.is_empty() {
      <small class="caution">" Also missed {locale.list(person.groundwork)}"</small>
    }
  </span>
}
