/* It doesn't wrap, so that a colleague's dismissal can't move a button from under a finger. */
.dismissal { flex-wrap: nowrap; margin-bottom: .75rem }
.dismissal:empty { display: none }
.dismissal button { flex: none; min-height: 2.75rem }
p { min-width: 0; margin: 0; overflow-wrap: anywhere }
