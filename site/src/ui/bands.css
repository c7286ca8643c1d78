.band { white-space: nowrap; }
.band::before { content: ""; display: inline-block; width: 7px; height: 12px; margin-right: 3px; border: 1px solid var(--ivory); border-radius: 3px; vertical-align: -1px; }
.blue::before { background: #2f7bff; }
.grey::before { background: #8a8d94; }
.gold::before { background: var(--seed); }
.red::before { background: var(--meat); }
