.casing, .line { fill: none; stroke-linecap: round; stroke-linejoin: round }
.casing { stroke: white; stroke-width: 6 }
.line { stroke: var(--tone); stroke-width: 3 }

.outline-trouble { --tone: #d62f1f }
.outline-chosen { --tone: #22301a }
.outline-cursor { --tone: #22301a }
.outline-cursor .casing { stroke-width: 4 }
.outline-cursor .line { stroke-width: 1.5 }

.tie, .route { --tone: #1743c4 }
.route .line { stroke-width: 1.5 }
.route .stops { stroke: var(--tone); stroke-width: 5; stroke-linecap: round }
.route circle { fill: var(--tone); stroke: white; stroke-width: 2 }

.veil { fill: #f6efdd; opacity: 0.68 }
