form.row > div { flex: 0 1 24rem }
.entries { display: grid; grid-template-columns: repeat(auto-fill, minmax(min(17rem, 100%), 1fr)); gap: 0.6rem 1rem }
.entries label { align-items: center }
