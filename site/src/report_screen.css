.named { display: flex; align-items: center; gap: .65rem }
