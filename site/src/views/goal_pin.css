p {
  position: absolute;
  translate: -50% 6px;
  display: grid;
  justify-items: center;
  margin: 0;
  padding: 0.2rem 0.45rem;
  border: 1.5px solid var(--night);
  border-radius: 10px;
  background: #7dffc8;
  color: var(--night);
  font-size: 0.8rem;
  font-weight: 700;
  line-height: 1.1;
  white-space: nowrap;
  pointer-events: none;
}
