pub view Sky() {
  <div class="sky" aria-hidden="true">
    for i in 0..4 {
      <svg class="cloud cloud-{i}" viewBox="0 0 200 60">
        <path d="M14 58a13 13 0 0 1 4-26a22 22 0 0 1 34-10a32 32 0 0 1 60 0a22 22 0 0 1 36 12a18 18 0 0 1 30 8c20-2 22 16 8 16Z"/>
      </svg>
    }
  </div>
}
