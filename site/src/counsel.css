label { width: auto; margin-left: auto; font-size: 0.9rem; }
svg { float: left; width: 4.2rem; margin-right: 0.75rem; border-radius: 50%; }
.features { fill: none; stroke: #3b2508; stroke-width: 1.3; stroke-linecap: round; }
p { display: flow-root; margin: 0; font-size: 0.95rem; font-style: italic; line-height: 1.25; }
#advice { margin-top: 0.3rem; color: var(--gain); }
.counsel { display: flow-root; }
