.standing { display: flex; gap: 0.9rem }
