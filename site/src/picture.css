canvas { display: block; width: 100%; height: 100% }

.chin {
  position: absolute;
  top: 28%;
  left: 50%;
  height: 26%;
  aspect-ratio: 1;
  translate: -50%;
  cursor: grab;
  user-select: none;
}

.chin:active { cursor: grabbing }
.chin.still { cursor: default }

.chin span {
  position: absolute;
  top: 100%;
  left: 50%;
  translate: -50%;
  padding: 0.05rem 0.6rem;
  border-radius: 1rem;
  background: #08252ac0;
  color: var(--butter);
  font-size: 0.8rem;
  white-space: nowrap;
}
