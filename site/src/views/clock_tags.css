ul { margin: 0; padding: 0; list-style: none; pointer-events: none; user-select: none }

li {
  position: absolute;
  translate: -50% calc(-100% - 8px);
  display: grid;
  margin: 0;
  padding: 0.15rem 0.5rem 0.2rem;
  border-radius: 8px;
  background: rgb(21 19 46 / 0.8);
  font-variant-numeric: tabular-nums;
  line-height: 1.2;
  text-align: center;
  white-space: nowrap;
}

li::after {
  content: "";
  position: absolute;
  top: 100%;
  left: calc(50% - 5px);
  border: 5px solid transparent;
  border-top-color: rgb(21 19 46 / 0.8);
}

b { color: var(--town); font-size: 0.9rem }
small { color: var(--dim); font-size: 0.7rem }
