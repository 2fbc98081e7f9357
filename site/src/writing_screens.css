.writing { width: 100%; max-width: 44rem; margin-inline: auto }
textarea { min-height: 12rem; font-size: 1.05rem }
.crew-boxes {
  display: grid; grid-template-columns: repeat(auto-fill, minmax(min(12rem, 100%), 1fr));
  gap: 0.6rem 1rem; margin-inline-start: 1.6rem; overflow-wrap: anywhere;
}
