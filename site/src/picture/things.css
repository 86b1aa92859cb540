.thing { transition: translate var(--slide); }
.body.fallen { scale: 0.3; rotate: 200deg; opacity: 0; transition: all 0.7s ease-in; }
