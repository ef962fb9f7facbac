.mending { --gap: 0.4rem; margin-top: 0.6rem }
.incoming { --cover-width: 4.5rem; display: flex; align-items: center; gap: 1rem }
.incoming > hgroup { min-width: 0 }

@media print {
  .mending { display: none }
}
