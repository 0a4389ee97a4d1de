# Live Caption Delay Meter

Lines up live captions with a timed script, to show how late they are and which words were lost.
