.cover {
  --width: var(--cover-width, 5.25rem);
  display: flex;
  flex: none;
  flex-direction: column;
  justify-content: space-between;
  width: var(--width);
  height: calc(var(--width) * 1.5);
  padding: 1.1em 0.45em 0.8em 0.9em;
  overflow: hidden;
  border-radius: 0.15em 0.45em 0.45em 0.15em;
  background: linear-gradient(90deg, #0004, #fff2 3%, #0003 6%, #0000 9%), var(--cloth);
  box-shadow: 0 0.15em 0.5em #0003;
  color: #fbf1dc;
  font: calc(var(--width) / 8) / 1.15 var(--font-heading);
  text-align: center;
  white-space: normal;
  overflow-wrap: anywhere;
  print-color-adjust: exact;
}

.cover-title { max-height: 6.9em; padding-block: 0.5em; overflow: hidden; border-block: 1px solid #e5c98799; font-weight: 600 }
.cover-author { max-height: 2.3em; overflow: hidden; font-size: 0.75em; font-style: italic }

.cloth-0 { --cloth: #84303a }
.cloth-1 { --cloth: #27506b }
.cloth-2 { --cloth: #386044 }
.cloth-3 { --cloth: #94621b }
.cloth-4 { --cloth: #573c68 }
.cloth-5 { --cloth: #1d6463 }
.cloth-6 { --cloth: #a24a2a }
.cloth-7 { --cloth: #383f55 }

.blurb { display: flex; flex: 1; flex-direction: column; gap: 0.15rem; min-width: 0; font-weight: 400; overflow-wrap: anywhere }
.title { font: 600 1.2rem / 1.25 var(--font-heading) }
.byline { font-size: 0.9rem; color: var(--muted-foreground) }
.pitch { margin-top: 0.25rem; font: italic 1.05rem / 1.35 var(--font-heading) }
.credit { margin-top: 0.25rem }
.history { margin-top: 0.25rem; padding-inline-start: 0.5rem; border-inline-start: 2px solid var(--border) }

/* The padding makes it harder to miss, since a tap beside it on a ballot ticks the book. */
.history a { padding-block: 0.3rem; color: inherit; text-decoration: underline }
