@import "stet/look";

@palette { color: #b81f48; gray: warm }

:root {
  --root: #dca465;
  --wood: #857260;
  --rot: #261c22;
}
main { background: #4a3b2a }
