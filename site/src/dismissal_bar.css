.dismissal { margin-bottom: .75rem }
.dismissal button { min-height: 2.75rem }
