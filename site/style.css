@import "stet/look";

@palette { color: #e9b949 }

/* It's always night here, so the page has one set of colors. */
:root:has(.dark), .dark {
  color-scheme: dark;
  --background: #0d1226;
  --foreground: #f5ebd3;
  --card: #161d3a;
  --popover: #1c2446;
  --muted: #222b52;
  --accent: #2a3461;
  --muted-foreground: #aeb4d2;
  --border: #303a69;
  --primary: #f0c352;
  --primary-foreground: #2b1a05;
  --primary-text: #f0c352;
  --sidebar: #161d3a;
  --secondary: #222b52;
  --destructive: #ff8266;
  --gold: #f0c352;
  --rival: #7fdcd2;
  --alarm: #ff8266;
  --radius: 8px;
  --font-size: 15px;
  --font-sans: "Iowan Old Style", "Palatino Linotype", Palatino, Georgia, "Liberation Serif", serif;
  --font-heading: var(--font-sans);
}

body {
  font-variant-numeric: lining-nums tabular-nums;
}

h1, h2, h3, p, dl, dd { margin: 0 }

.panel {
  padding: 12px 14px;
  border: 1px solid var(--border);
  border-radius: 12px;
  background: var(--card);
}

.eyebrow {
  color: var(--muted-foreground);
  font-size: 12px;
  font-weight: 700;
  letter-spacing: 0.13em;
  text-transform: uppercase;
}

button.grand {
  min-height: 46px;
  font-size: 18px;
  font-weight: 700;
}

/* Notices are at the foot of a narrow window, unless notices.stet raises them. */
.toasts.raised { --toasts-inset: var(--header-height) 1rem auto auto }

/* In a wide one they lie over the motto, and keep out of the column that has the start button. */
@media (min-width: 1081px) {
  .toasts { --toasts-inset: 0 max(320px, 50% - 320px) auto auto; width: 640px; max-width: none }
}
