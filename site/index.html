<!doctype html>
<html lang="en">
<head>
  <meta charset="utf-8">
  <meta name="viewport" content="width=device-width, initial-scale=1">
  <title>Nerve Spike Envelopes</title>
  <meta name="description" content="Sort nerve spikes by dragging curves around their waveforms, with timing evidence that reveals mixtures.">
  %SCRIPTS%
  %STYLES%
</head>
<body></body>
</html>
