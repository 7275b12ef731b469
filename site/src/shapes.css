.sliding { transition: translate var(--slide-time) ease-out }
