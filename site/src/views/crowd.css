.crowd { display: grid; gap: 0.5rem; justify-items: center; margin: 0 }

svg { width: min(100%, var(--crowd-size, 16rem)); overflow: visible }

circle { fill: currentColor; transition: cx 0.6s, cy 0.6s, r 0.6s }

.age-under_30 { color: #e9a020 }
.age-from_30 { color: #de6a4b }
.age-from_45 { color: light-dark(#8c5a9e, #b586c7) }
.age-from_60 { color: light-dark(#17707a, #52b4bd) }
circle.dimmed { color: light-dark(#e9e5dd, #34312e) }

figcaption { margin: 0; text-align: center }
.ages { display: flex; gap: 0.75rem; justify-content: center }

.ages i {
  display: inline-block;
  width: 0.55rem;
  height: 0.55rem;
  margin-inline-end: 0.25rem;
  border-radius: 50%;
  background: currentColor;
}

/* The dots keep their colors, so their key has to. */
@media (forced-colors: active) {
  .ages i { forced-color-adjust: none; outline: 1px solid CanvasText }
}
