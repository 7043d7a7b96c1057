/* Each row of clothes hangs from its own line, by a peg. */
.clothesline {
  --garment-size: 2.75rem;
  display: flex;
  flex-wrap: wrap;
  min-height: 3.5rem;
  padding-inline: 0.5rem;
  background: linear-gradient(transparent 0.5rem, var(--thread) 0 calc(0.5rem + 2px), transparent 0) 0 0 / 100% 3.5rem;
}
.clothesline span { position: relative; height: 3.5rem; padding: 0.45rem 0.15rem 0; transform-origin: 50% 0.5rem; rotate: 3deg }
.clothesline span:nth-child(even) { rotate: -3deg }
.clothesline span::after {
  content: "";
  position: absolute;
  top: 0.15rem;
  left: calc(50% - 2px);
  width: 4px;
  height: 0.85rem;
  border-radius: 2px;
  background: #b98b57;
}
