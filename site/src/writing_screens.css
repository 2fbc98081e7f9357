.writing { width: 100%; max-width: 44rem; margin-inline: auto }
textarea { min-height: 12rem; font-size: 1.05rem }
