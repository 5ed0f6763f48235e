.slider-label { display: flex; justify-content: space-between }
