.footing { position: absolute; top: 0; width: 1px; visibility: hidden }
