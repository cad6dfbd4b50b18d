.spectrum {
  position: relative;
  display: flex;
  justify-content: space-between;
  padding: 0 0.5rem;
  border-radius: 5px;
  background: linear-gradient(
    to right,
    #2b2750 39.5%, #b070ff 39.5%, #5c7cff 43.9%, #20f0e0 47.9%, #70ff40 51.5%,
    #ffc020 54.7%, #ff5030 57.7%, #f02838 60.5%, #2b2750 60.5%
  );
  color: var(--dim);
  font-size: 0.68rem;
  line-height: 1.1rem;
}

i {
  position: absolute;
  inset-block: -3px;
  width: 4px;
  margin-left: -2px;
  border-radius: 2px;
  background: white;
  box-shadow: 0 0 0 1.5px var(--night);
}

.words { color: var(--watch); font-weight: 700; letter-spacing: 0.04em }
