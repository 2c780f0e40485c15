@import "stet/look";

@palette { color: #f08a4b }

html, body { height: 100%; overflow: hidden; overscroll-behavior: none; background: #1c1018 }

main { position: fixed; inset: 0; outline: none }

.stage { position: absolute; inset: 0; width: 100%; height: 100%; max-width: none; touch-action: none }
