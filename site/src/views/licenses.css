section { margin-top: 3rem; font-size: 0.87rem }
header .kicker { flex: none }

.client {
  font-weight: 700;
  text-decoration: underline;
  text-decoration-color: var(--soft-ink);
  text-underline-offset: 0.2em;
  white-space: normal;
}

.client, .dialog-title { overflow-wrap: anywhere }
