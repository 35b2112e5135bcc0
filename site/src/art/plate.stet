import ../rules/plates { Ink }

// Each ink has a mark as well as a color. A plate with no ink is one that's still in pencil.
pub view Plate(ink: Ink?) {
  <svg class="plate ink-{ink?.name else "unknown"}" viewBox="0 0 40 32" aria-hidden="true">
    <rect x="1.5" y="1.5" width="37" height="29" rx="4"/>
    match ink {
      some(:blue) => <path class="mark" d="M20 6 L29 16 L20 26 L11 16Z"/>
      some(:pink) => <circle class="mark" cx="20" cy="16" r="6"/>
      some(:blank) => {}
      none => <path class="query" d="M16 12 a4 4 0 1 1 6 3.5 q-2 1 -2 3.5 m0 5 v0.1"/>
    }
  </svg>
}
