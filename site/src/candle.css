/* Its box is whatever room the panel has left, and the wax is cut to fit. So it brings up no scroll
   bar, and the board beside it stays still as it burns. The flame, stub and dish take 3.8rem. */
.candle {
  --wax: min(100cqh - 3.8rem, 11rem);
  container-type: size;
  display: none;
  min-height: 3.8rem;
  flex: 1;
  flex-direction: column;
  align-items: center;
  justify-content: end;
  margin-top: 0.5rem;
}

/* Only a large screen has room for it. */
@media (min-height: 720px) and (orientation: landscape) {
  .candle {
    display: flex;
  }
}

.flame {
  width: 0.9rem;
  height: 2.1rem;
  margin-bottom: 0.25rem;
  border-radius: 50% 50% 45% 45% / 75% 75% 25% 25%;
  background: radial-gradient(ellipse at 50% 75%, #fffbe8 25%, #ffd36b 55%, #f08c22);
  box-shadow: 0 0 1rem 0.2rem rgb(255 190 80 / 0.55), 0 0 5rem 2.5rem rgb(255 160 50 / 0.2);
  transform-origin: bottom;
  transition: opacity 0.8s;
}

.out .flame {
  opacity: 0;
}

.wax {
  position: relative;
  width: 1.9rem;
  height: calc(0.6rem + var(--left) * var(--wax));
  border-radius: 0.45rem 0.3rem 0 0;
  background:
    linear-gradient(rgb(255 225 150 / 0.7), transparent 2rem),
    linear-gradient(90deg, #b99a62, #f0dfb4 40%, #a88752);
  transition: height 0.8s;
}

/* The wick. */
.wax::before {
  content: "";
  position: absolute;
  inset: -0.5rem auto auto calc(50% - 1px);
  width: 2px;
  height: 0.55rem;
  background: #5b4630;
}

.dish {
  width: 5.5rem;
  height: 0.85rem;
  border-radius: 0.15rem 0.15rem 50% 50% / 0.15rem 0.15rem 100% 100%;
  background: linear-gradient(90deg, #5e4214, #d2a446 40%, #503710);
  box-shadow: 0 0.4rem 0.6rem rgb(0 0 0 / 0.5);
}

@media (prefers-reduced-motion: no-preference) {
  .flame {
    animation: flicker 1.7s ease-in-out infinite alternate;
  }
}

@keyframes flicker {
  0% { transform: rotate(-2deg) scaleY(1); }
  45% { transform: rotate(1.5deg) scaleY(1.08); }
  70% { transform: rotate(-1deg) scaleY(0.95); }
  100% { transform: rotate(2.5deg) scaleY(1.04); }
}
