.poster {
  display: grid;
  grid-template-columns: repeat(12, minmax(0, 1fr));
  grid-auto-rows: minmax(0, 1fr);
  aspect-ratio: 2;
  border: 3px solid var(--wall);
  font-size: .7rem;
}

.square { display: grid; place-items: center }
.token { width: 86%; height: 86% }
