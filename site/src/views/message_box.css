.message-box { display: grid; gap: 0.2rem; min-width: 0 }
textarea { width: 100%; min-width: 0; min-height: 7.5rem; max-height: 14rem }
small { color: #6f5d3f; text-align: end }
