.note { margin-bottom: 0.75rem }

.topics {
  display: grid;
  grid-template-columns: repeat(auto-fill, minmax(min(24rem, 100%), 1fr));
  gap: 1rem;
}

.topic { display: grid; grid-template-rows: auto 1fr auto; gap: 0.6rem; justify-items: start }
.topic p { font-size: 0.95rem; line-height: 1.55 }
.topic a { display: flex; gap: 0.3rem; align-items: center }
