# Has Everything Finished Rebuilding

`settle` runs your style, script and template builders, reads their chatter, and holds commands
back until the whole site has settled into one consistent, successful build. If it isn't settling,
it says which builder is behind, broken or endlessly retriggering another. It runs on Linux.

## Try it
Build it with `stet build -o tmp/settle`, and then:

    export PATH="$PWD/tmp:$PATH"
    cd demo
    settle watch &
    echo red > source.txt; settle wait -- cat site.txt     # prints red, once both have rebuilt
    echo oops > source.txt; settle wait -- cat site.txt    # styles failed: Error: source.txt says oops
    kill $!

## Commands
Run them in the folder that has settle.json, and add `.settle.*` to its .gitignore.

| Command | What it does |
|-|-|
| `settle watch` | Runs the builders and prints their output, until it's interrupted. |
| `settle wait [--timeout 90s] [-- COMMAND...]` | Waits for the site to settle, and then becomes COMMAND. |
| `settle status` | Says how each builder is doing. |
| `settle restart BUILDER` | Starts a dead or hung builder again. |

`wait` and `status` exit with 0 if the site has settled, 1 if it hasn't, and 124 after a timeout. A
mistake in the arguments or the config gives 2, and so does a watcher that doesn't answer. A
released COMMAND has its own exit code, or 126 or 127 if it can't be run.

## settle.json
[demo/settle.json](demo/settle.json) is a whole example. Its commands are run by `sh` with your
rights, so trust it as you would a Makefile.

| Setting | Meaning |
|-|-|
| `builders.NAME.run` | The command, which keeps running. |
| `builders.NAME.start`, `success`, `error` | Lists of messages. One may appear anywhere in a line, and colors are ignored. `*` matches any text, `?` any character, and `\` escapes. |
| `builders.NAME.inputs` | The builders whose output it consumes, if any. |
| `builders.NAME.nudge` | An optional command that makes it rebuild, such as `touch src/index.js`. |
| `follow_ups.NAME` | An optional command to run when the site settles, at most once for each state. |
| `quiet` | How long a builder may take to notice a change and say so. The default is `"500ms"`. |
| `patience` | How long one may stay behind before waiting commands give up. The default is `"5s"`. |

Give a `nudge` to a builder that has inputs. It may start a moment before its input announces a
success, or see no change to rebuild for, and then it's behind until it builds again.

Choose a `start` message that's printed once for each build, and isn't in a progress line or a
success line. Otherwise a stale or failed build may pass for a new one (see NOTES.md).

`settle` only knows what the builders say. Their output is a pipe, so one that buffers it needs
`stdbuf -oL`, `PYTHONUNBUFFERED=1` or the like.

## What's proved
- A waiting command's answer is "settled" exactly when the record shows that every builder's latest
  build succeeded and began after its inputs' finished, and `quiet` has passed since both the
  question and the last change. `wait` runs its command only after that answer.
- Recording a start, an error, a death, a restart, or the success of a builder that another consumes
  never leaves the site settled. A success doesn't clear an error or freshen a stale build, and no
  message revives a dead builder.
- The decision to run a follow-up is only made for a settled site, and never twice for the same
  state, which is identified by the recorded number of builds.

## What's only tested
Everything that feeds that record or acts on those decisions: reading the config, finding messages
in the output, working out their order across pipes, the socket, and starting follow-ups. So are
the explanations, finding loops, nudges, and that no process outlives the watcher. The tests in src/
use simulated time and builders, and the scripts in test/ use real processes.
