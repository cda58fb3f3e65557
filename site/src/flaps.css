.flaps {
  display: inline-flex;
  gap: 0.07em;
  font-weight: 700;
  line-height: 1;
  perspective: 12em;
}

.flap {
  width: 1.02em;
  height: 1.4em;
  border-radius: 0.1em;
  background: linear-gradient(#2c303c 48.5%, #0b0d14 0 51.5%, #21242e 0);
  box-shadow: inset 0 1px rgb(255 255 255 / 0.08), 0 0.06em 0.1em rgb(0 0 0 / 0.6);
  line-height: 1.42em;
  text-align: center;
}

@media (prefers-reduced-motion: no-preference) {
  .flap { animation: flip 0.22s ease-out backwards; }
}

@keyframes flip { from { transform: rotateX(90deg); filter: brightness(2); } }
