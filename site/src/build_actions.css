.build-actions { display: flex; flex-wrap: wrap; gap: 0.375rem; margin-top: 0.625rem; padding-inline: 0.625rem; outline: none }
