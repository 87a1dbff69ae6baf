.field { position: relative }

.range {
  display: none;
  position: absolute;
  inset: calc(100% + 3px) 0 auto;
  z-index: 1;
  padding: 3px 8px;
  border-radius: 6px;
  background: var(--refer);
  color: var(--card);
}

:global(:has(input:invalid)) > .range { display: block }
