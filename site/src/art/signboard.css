.sign-gradients { position: absolute; width: 0; height: 0 }
.thumbnail { display: block; width: 100%; height: auto }
.finish { fill: url(#weathering) }
.finish.leaf { fill: url(#leaf) }
.scar { opacity: 0.09 }
