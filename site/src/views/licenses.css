section { margin-top: 3rem; font-size: 0.87rem }

.client {
  font-weight: 700;
  text-decoration: underline;
  text-decoration-color: var(--soft-ink);
  text-underline-offset: 0.2em;
  white-space: normal;
}

.dialog-title { font: 700 1.35rem / 1.2 var(--font-serif) }
.client, .dialog-title { overflow-wrap: anywhere }
