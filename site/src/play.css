.play {
  display: flex;
  flex-direction: column;
  gap: 0.75rem;
  width: min(100%, 72rem);
  margin-inline: auto;
  padding: 0.6rem clamp(0.4rem, 1.5vw, 1rem) clamp(0.4rem, 1.5vw, 1rem);
}
