.next { --cover-width: clamp(5.5rem, 14vw, 7.5rem); display: flex; align-items: center; gap: clamp(1rem, 3vw, 2rem) }
.next .stack { --gap: 0.6rem; min-width: 0; margin: 0 }
.next h2 { font-size: clamp(1.4rem, 4vw, 2rem); line-height: 1.15 }
.next a { color: inherit; text-decoration: none }
.next a:hover { text-decoration: underline }

ol { display: flex; gap: 0.75rem; padding: 0.25rem 0.75rem 0; overflow-x: auto; border-bottom: 6px solid light-dark(#c9ab84, #5c4630); list-style: none }
li { position: relative; margin: 0 }
