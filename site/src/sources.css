.amount { font-size: 1.1rem; font-weight: 600; font-variant-numeric: tabular-nums }

.gauge {
  position: relative;
  display: flex;
  height: .6rem;
  margin-block: .2rem;
  background: var(--muted);
}

.gauge span { border-right: 2px solid var(--card); background: #eda24e }
.gauge.drowned span { background: var(--too-loud) }

.gauge i {
  position: absolute;
  inset-block: -.3rem;
  width: 2px;
  margin-left: -2px;
  background: var(--foreground);
}
