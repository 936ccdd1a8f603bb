import ../rules/scores { Stars }

pub view StarRow(count: Stars) {
  <svg class="stars" viewBox="0 0 66 22" role="img" aria-label={count.with_noun("star")}>
    for i in 0..3 {
      <path
        class.lit={i < count}
        transform="translate({22 * i} 0)"
        d="M11 2l2.8 5.9 6.4.8-4.7 4.5 1.2 6.3L11 16.4l-5.7 3.1 1.2-6.3L1.8 8.7l6.4-.8z"
      />
    }
  </svg>
}
