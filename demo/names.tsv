Aleksandr	Александр
Aleksey	Алексей
Alexandra	Александра
Alexey	Алексей
Alina	Алина
Alla	Алла
Anastasia	Анастасия
Anatoly	Анатолий
Andrey	Андрей
Anna	Анна
Anton	Антон
Arkady	Аркадий
Artur	Артур
Boris	Борис
Bogdan	Богдан
Valentin	Валентин
Valeria	Валерия
Valery	Валерий
Vasily	Василий
Vera	Вера
Veronika	Вероника
Viktor	Виктор
Viktoria	Виктория
Vitaly	Виталий
Vladimir	Владимир
Vladislav	Владислав
Vyacheslav	Вячеслав
Galina	Галина
Gennady	Геннадий
Georgy	Георгий
Gleb	Глеб
Grigory	Григорий
Darya	Дарья
Denis	Денис
Dmitry	Дмитрий
Yevgeny	Евгений
Yegor	Егор
Yekaterina	Екатерина
Yelena	Елена
Yelizaveta	Елизавета
Zhanna	Жанна
Zakhar	Захар
Zinaida	Зинаида
Zoya	Зоя
Ivan	Иван
Igor	Игорь
Ilya	Илья
Irina	Ирина
Kirill	Кирилл
Konstantin	Константин
Ksenia	Ксения
Larisa	Лариса
Leonid	Леонид
Lidia	Лидия
Lyubov	Любовь
Lyudmila	Людмила
Maxim	Максим
Margarita	Маргарита
Marina	Марина
Maria	Мария
Vadim	Людмила
Mikhail	Михаил
Nadezhda	Надежда
Natalia	Наталия
Natalia	Наталья
Natalia	Наталья
Nikita	Никита
Nikolay	Николай
Nina	Нина
Oksana	Оксана
Oleg	Олег
Olga	Ольга
Pavel	Павел
Polina	Полина
Raisa	Раиса
Roman	Роман
Ruslan	Руслан
Svetlana	Светлана
Sergey	Сергей
Sofia	София
Stanislav	Станислав
Stepan	Степан
Tamara	Тамара
Tatyana	Татьяна
Timofey	Тимофей
Ulyana	Ульяна
Felix	Феликс
Eduard	Эдуард
Elvira	Эльвира
Emma	Эмма
Yulia	Юлия
Yury	Юрий
Yakov	Яков
Yaroslav	Ярослав
Sasha	Саша
Masha	Маша
Natasha	Наташа
Misha	Миша
Shura	Шура
Ivanov	Иванов
Smirnov	Смирнов
Kuznetsov	Кузнецов
Popov	Попов
Sokolov	Соколов
Lebedev	Лебедев
Kozlov	Козлов
Novikov	Новиков
Morozov	Морозов
Petrov	Петров
Volkov	Волков
Zaytsev	Зайцев
Golubev	Голубев
Vinogradov	Виноградов
Belyaev	Беляев
Orlov	Орлов
Makarov	Макаров
Zhukov	Жуков
Shcherbakov	Щербаков
Shchukin	Щукин
Roshchin	Рощин
Борисов	Borisov
Meshcheryakov	Мещеряков
Chekhov	Чехов
Chernov	Чернов
Chaykin	Чайкин
Pushkin	Пушкин
Shishkin	Шишкин
Shevchenko	Шевченко
Bulgakov	Булгаков
Tolstoy	Толстой
Turgenev	Тургенев
Tsvetaeva	Цветаева
Akhmatova	Ахматова
Kharitonov	Харитонов
Tikhonov	Тихонов
Bykov	Быков
Krylov	Крылов
Rybakov	Рыбаков
Myshkin	Мышкин
Kuznetsova	Кузнецова
Zhuravleva	Журавлева
Bazhenov	Баженов
Ovchinnikov	Овчинников
Goncharov	Гончаров
Yudin	Юдин
Fomin	Фомин
Frolov	Фролов
Gagarin	Гагарин
Nabokov	Набоков
Kandinsky	Кандинский
Mayakovsky	Маяковский
Dostoevsky	Достоевский
Brodsky	Бродский
Melnikov	Мельников
