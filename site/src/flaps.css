.flaps {
  display: inline-flex;
  gap: 0.07em;
  font-weight: 700;
  line-height: 1;
  perspective: 12em;
}

.flap {
  position: relative;
  width: 1.02em;
  height: 1.4em;
  border-radius: 0.1em;
  background: linear-gradient(#2c303c 50%, #21242e 50%);
  box-shadow: inset 0 1px rgb(255 255 255 / 0.08), 0 0.06em 0.1em rgb(0 0 0 / 0.6);
  line-height: 1.42em;
  text-align: center;
}

/* The hinge. */
.flap::after {
  content: "";
  position: absolute;
  inset: 50% 0 auto;
  height: max(1px, 0.025em);
  background: rgb(0 0 0 / 0.45);
}

@media (prefers-reduced-motion: no-preference) {
  .flap { animation: flip 0.22s ease-out backwards; }
}

@keyframes flip { from { transform: rotateX(90deg); filter: brightness(2); } }
