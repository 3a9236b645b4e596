.turn-number { display: inline-block; min-width: 1.6rem; padding: 0.15rem 0.3rem; border-radius: 1rem; background: var(--leaf-wash); color: var(--primary-text); font-size: 0.8rem; font-weight: 700; text-align: center }
