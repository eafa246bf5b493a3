.scope { --plot-height: 20rem; flex: 1; }
