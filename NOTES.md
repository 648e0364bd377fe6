# Notes

## Open questions about the spec
- **What if a builder never rebuilds after its input does?** That happens when the input's output
  didn't change, or when the builder noticed the new files before the input announced its success.
  By the spec's rule it's stale, so it stays stale, and waiting commands are told so.
- **May two builders consume each other's output?** Each would have to begin after the other had
  finished, so the site could never settle. Such a config is refused.
- **Should a dead builder be started again?** The spec doesn't say. It isn't, unless the user asks.

## Rules that must always hold
1. My command is never released while a builder is known to be building, stale, failed or dead.
2. A build counts as current only if it began after its inputs' latest builds finished. If the
   order can't be told, it doesn't count.
3. One settled state never runs the same follow-up twice, and an unsettled site runs none.
4. Once everything has settled, my command is released.
5. If a builder is behind, broken or endlessly retriggering another, I'm told which one.
6. No builder, and nothing that it started, outlives the watcher.
