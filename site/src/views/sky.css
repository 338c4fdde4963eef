.sky { position: fixed; inset: 4rem 0 0; z-index: -1; width: 100%; height: 100%; fill: #fff3dc }
