section { margin-top: 3rem; font-size: 0.87rem }

.client {
  font-weight: 700;
  text-decoration: underline;
  text-decoration-color: var(--soft-ink);
  text-underline-offset: 0.2em;
  white-space: normal;
}

.dialog-title { font: 700 1.35rem / 1.2 var(--font-serif) }
.client, .dialog-title { overflow-wrap: anywhere }

/* The five buttons fit on one line. On a phone they go in pairs, with Remove set apart below. */
.license-dialog { width: 33rem }

@media (max-width: 35rem) {
  .dialog-actions { display: grid; grid-template-columns: 1fr 1fr }
  .dialog-actions .end { grid-column: 1 / -1; margin: 0 }
}
