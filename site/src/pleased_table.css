.who { display: inline-flex; align-items: center; gap: 0.6rem }
.marks { display: flex; flex-wrap: wrap; gap: 0.25rem; print-color-adjust: exact }
.marks > span { display: grid; place-items: center; width: 1.35rem; height: 1.8rem; border-radius: 2px 4px 4px 2px; background: var(--muted); font-size: 0.75rem }
.marks > .got { background: var(--primary); color: var(--primary-foreground); font-weight: 600 }
