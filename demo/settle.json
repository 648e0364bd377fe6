{
  "builders": {
    "styles": {
      "run": "./toy-builder source.txt styles.txt",
      "start": ["Compiling"], "success": ["Wrote *.txt"], "error": ["Error:"]
    },
    "pages": {
      "run": "./toy-builder styles.txt site.txt",
      "start": ["Compiling"], "success": ["Wrote *.txt"], "error": ["Error:"],
      "inputs": ["styles"],
      "nudge": "touch styles.txt"
    }
  },
  "follow_ups": { "reload": "echo reloading the browser" }
}
