.weighting, .pair { display: grid; gap: 1rem }

@media (width >= 64rem) {
  .pair { grid-template-columns: 2fr 3fr }
}
