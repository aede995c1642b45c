.history { margin: 0 .5rem; padding: 0; list-style: none }
.history > li { position: relative; margin: 0; padding: 0 1.5rem 1.25rem; border-inline-start: 2px solid var(--border) }
.history > li::before { content: ""; position: absolute; inset-block-start: .45rem; inset-inline-start: -6px; width: 10px; height: 10px; border-radius: 50%; background: var(--primary) }
p { margin: 0 }
small { display: block }
blockquote { margin-block: .5rem 0 }
ul { margin-top: .375rem; padding-inline-start: 1.25rem; font-size: .9375rem; list-style: disc }
.figure { white-space: nowrap }
