.toolbar, fieldset {
  display: flex;
  align-items: center;
}

.toolbar { gap: 0 12px }

fieldset {
  flex: none;
  gap: 2px;
  margin: 0;
  padding: 0;
  border: 0;
}

/* Its height is fixed, so that a longer hint can't move the picture in the middle of a drag. */
#hint {
  display: flex;
  flex: 1;
  align-items: center;
  height: 2.3em;
  color: #e4e0d2;
  line-height: 1.15;
}

#hint.complaint {
  color: var(--fault);
  font-weight: 600;
}

#spares {
  margin-inline-end: 6px;
  color: var(--gold);
}

.tie { width: 4.6em }

@media (width < 700px) {
  .toolbar { display: grid }
  #spares { margin-inline-end: auto }
}
