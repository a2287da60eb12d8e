# Notes

## Open questions
- **Does a stream count as water?** The spec doesn't say. A paddock is reported as having a trough, as having only a stream, or as having no water. Only the last is a warning.
- **Is a paddock enclosed where a gap between posts is too long?** Here it is, since the wire still crosses the gap. The gap is flagged by itself.
- **What if an end, a corner or a gate post would be on rock or in a stream?** It can't be moved without moving the fence, so the change is refused, and the farmer chooses another spot.

## Rules that must always hold
1. I never pay twice for a fence, however many paddocks share it and however often I draw over it.
2. I never pay for fence that's already standing.
3. No post is placed on rock or in a stream.
4. Every gap between new posts that's longer than my limit is flagged.
5. A paddock with an ungated opening is never reported as enclosed.
6. Every end, gate and sharp bend has a braced post.
7. What I drew isn't lost, and a file that can't be read isn't overwritten.
