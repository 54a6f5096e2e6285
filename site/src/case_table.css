.track { display: grid }
