<!doctype html>
<html lang="en">
<head>
  <meta charset="utf-8">
  <meta name="viewport" content="width=device-width, initial-scale=1">
  <title>Cheapest Way to Connect</title>
  <meta name="description" content="Draw towns and priced links, and watch Kruskal's, Prim's and Borůvka's methods grow the minimum spanning tree.">
  <link rel="icon" href="/icon.svg">
  %SCRIPTS%
  %STYLES%
</head>
<body></body>
</html>
