.seals {
  display: inline-flex;
  gap: 0.22em;
  vertical-align: middle;
}

.seals span {
  width: 1em;
  height: 1em;
  border: 1px solid #8a93ab;
  border-radius: 50%;
}

.seals .earned {
  border-color: #f7dc9a;
  background: radial-gradient(circle, #f7dc9a 28%, #b9862f 36% 46%, #ecc673 54%);
}

@media (prefers-reduced-motion: no-preference) {
  .earned { animation: stamp 0.3s 0.9s backwards }
  .earned:nth-child(2) { animation-delay: 1.2s }
  .earned:nth-child(3) { animation-delay: 1.5s }
}

@keyframes stamp {
  from { opacity: 0; scale: 2.4 }
}
