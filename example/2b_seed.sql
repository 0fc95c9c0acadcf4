INSERT INTO users VALUES (1, 'Ann');
INSERT INTO orders SELECT 1, id FROM users;
