@import "stet/look";

@palette { color: #f2b84b; gray: cool }

:root {
  --stone: #f3e0c3;
  --sunlit-wall: #dd8a70;
  --shaded-wall: #9c4f68;
  --floor: #353a72;
  --garden: #2d6b66;
  --ruin: #8e2440;
}
