.landscape {
  --horizon: 12.5rem;
  --snow: #8ea3d2;
  position: absolute;
  inset: 0;
  background: linear-gradient(#070c22, #1b2c5e var(--horizon));
}

.sky, .aurora { position: absolute; inset: 0 0 auto; width: 100%; height: var(--horizon); }
.ground { position: absolute; inset: calc(var(--horizon) - 1px) 0 0; background: linear-gradient(var(--snow), #d3ddf4); }

.star { fill: #dfe8ff; opacity: 0.75; }
.halo { fill: #fdf6dd; opacity: 0.25; filter: blur(10px); }
.moon { fill: #fdf6dd; }
.far { fill: #2b3d73; }
.caps { fill: #7186bd; }
.spruce { fill: #111d42; }
.snow { fill: var(--snow); }

.aurora { opacity: calc(0.22 + var(--glow) * 0.78); transition: opacity 0.9s; }

/* A curtain of light is a glow, seen through a comb of uneven rays. */
.aurora i {
  position: absolute;
  inset: -10% 35% 30% -10%;
  background: radial-gradient(50% 60% at 50% 78%, #5dffb8, rgb(60 220 200 / 0.45) 38%, rgb(140 100 255 / 0.2) 70%, transparent);
  mask:
    repeating-linear-gradient(90deg, #000, rgb(0 0 0 / 0.55) 11px, #000 19px, rgb(0 0 0 / 0.7) 37px, #000 53px) intersect,
    linear-gradient(#000 78%, transparent);
  transform: skew(-10deg, 5deg);
}

.aurora i:nth-child(2) { inset: -20% -5% 38% 30%; transform: skew(8deg, -6deg); animation-delay: -4s; }
.aurora i:nth-child(3) { inset: 10% 15% 15% 25%; filter: hue-rotate(110deg); opacity: var(--glow); transition: opacity 0.9s; animation-delay: -7s; }

@media (prefers-reduced-motion: no-preference) {
  .aurora i { animation: drift 9s ease-in-out infinite alternate; }
}

@keyframes drift { from { translate: -4% 0; } to { translate: 5% 5%; } }

/* In a narrow window, the moon would be behind the yard's name. */
@media (width < 50rem), (64rem <= width < 76rem) {
  .moon, .halo { display: none; }
}
