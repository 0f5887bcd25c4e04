figure { width: 15rem; margin: 0 }

svg {
  display: block;
  width: 100%;
  height: min(19rem, 40vh);
  border-block: 0.35rem solid #8a6230;
  border-radius: 0.2rem;
  background: repeating-linear-gradient(90deg, #12304c 0 3.4%, #1f4668 3.4% 4%);
}

figcaption { margin-top: 0.5rem; color: var(--mist); font-size: 0.78rem; line-height: 1.3 }

.season-harvest { fill: #62b043 }
.season-dry { fill: #e3b23f }
.season-winds { fill: #a583dc }
.season-rains { fill: #2fa9c4 }
.lost { fill: #f0402a }
.laid { fill: rgb(255 250 225 / 0.6) }
