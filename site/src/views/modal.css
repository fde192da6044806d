header { display: flex; justify-content: space-between; align-items: var(--close-button-align, center) }
