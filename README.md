# Cook Along Cue Broker

A TCP server that copies a live cooking host's cues to every kitchen, in each cook's own servings and measuring tools.
